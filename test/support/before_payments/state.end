
372529913 8151 15 2 4784
