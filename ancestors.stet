// Breeds a fictional population whose true ancestry is known.
