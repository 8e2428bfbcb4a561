# A workstation: most files are small and soon gone, and most of the space goes to a few that stay.
#
# weight  size       lifetime
55        200..16K   1h..3d    # caches and build output
25        4K..256K   1d..12w   # mail and downloads
16        8K..2M     4w..5y    # documents
3.8       1M..8M     1w..3y    # photos and programs
0.2       8M..64M    1d..2y    # archives and video
