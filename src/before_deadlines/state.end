
3037401629 14586 6 3 13540
