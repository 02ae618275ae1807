# src/feed.py uses only Python's standard library.
