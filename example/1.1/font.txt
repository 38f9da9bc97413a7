name Säntis Text
version 1.1
units-per-em 1000
