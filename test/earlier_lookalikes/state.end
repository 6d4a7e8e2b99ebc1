
3566040077 18042 44 2 5013
