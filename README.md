# oldbores

Packs the paths of old wells into a small file, and lists those that come near a planned drilling
path.
