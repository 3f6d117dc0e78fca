.plain { flex: 0 1 auto; min-width: 0; text-align: start; overflow-wrap: anywhere }
