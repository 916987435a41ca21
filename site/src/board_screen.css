.search { flex: 1 1 0; min-width: 8rem; max-width: 16rem }
