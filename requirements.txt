# files: legacy/mirror_notebook.py
