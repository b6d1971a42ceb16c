MCU = atmega32u4
SRC += acme.c
