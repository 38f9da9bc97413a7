f_i 530
f_l 535
