NKRO_ENABLE = yes  # N-key rollover
SRC += matrix.c
