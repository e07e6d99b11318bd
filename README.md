# sculpt-split

Divides a sculpture that's made of small cubes into pieces that fit a small 3D printer.
