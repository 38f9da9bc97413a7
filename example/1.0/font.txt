name Säntis Text
version 1.0
units-per-em 1000
