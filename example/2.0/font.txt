name Säntis Text
version 2.0
units-per-em 1000
