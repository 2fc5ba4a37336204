
4197422304 19031 31 2 5197
