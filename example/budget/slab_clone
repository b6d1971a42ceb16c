../acme/slab