
3690331218 15083 21 2 6730
