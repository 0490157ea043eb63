canvas { flex: none; width: auto; height: 1.35em }
