BOOTLOADER = caterina
