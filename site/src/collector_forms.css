textarea { min-height: 9rem; max-height: 40vh }
h2 { overflow-wrap: anywhere }
