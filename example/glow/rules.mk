OLED_ENABLE = yes
SRC = matrix.c
