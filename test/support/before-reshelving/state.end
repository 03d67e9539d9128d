
82317261 2427 8 3 2026
69
