space 250
, 240
. 240
A 660
L 540
T 590
V 640
W 920
a 510
b 560
c 470
d 560
e 535
f 310
g 540
h 560
i 240
k 510
l 240
m 850
n 560
o 550
r 350
s 450
t 325
u 560
v 490
w 740
z 460
ä 510
ü 560
ö 550
