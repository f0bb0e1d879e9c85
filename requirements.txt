# files: legacy/contact_store.py
