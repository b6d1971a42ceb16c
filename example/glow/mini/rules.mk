ifeq ($(strip $(OLED_ENABLE)),yes)
  SRC += oled.c
else
  SRC += plain.c
endif
