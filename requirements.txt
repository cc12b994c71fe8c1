# files: legacy/scriptlen.py
