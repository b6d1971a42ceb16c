MCU = RP2040
