.badge { flex: none }
