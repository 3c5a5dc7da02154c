// Reads pasted postal addresses, and lays them out within a label's limits.
