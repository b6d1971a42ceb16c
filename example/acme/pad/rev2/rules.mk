MCU = RP2040
NKRO_ENABLE = yes  # N-key rollover
SRC += matrix.c
SRC += oled.c
