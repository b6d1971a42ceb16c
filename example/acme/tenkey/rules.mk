MCU = RP2040
AUDIO_ENABLE = yes
AUDIO_ENABLE = no
