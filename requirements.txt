# Only the standard library is used.
# files: src/html_blocks.py src/html_grid.py src/html_tables.py src/html_text.py
