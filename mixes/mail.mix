# A mail server: a great many small files.
#
# weight  size       lifetime
50        1K..32K    1h..1d    # queued messages and spam
45        2K..128K   1d..3y    # mailboxes
5         128K..4M   1d..1y    # attachments
