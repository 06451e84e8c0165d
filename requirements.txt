# files: legacy/territories.py
