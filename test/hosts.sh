#!/bin/sh
set -e

# Builds the package for Python, and calls it from there.
rm -rf dist/python dist/site-packages  # A wheel is named by its code, so older ones would pile up.
stet build --lib python pagelinks.stet -o dist/python
python3 -m zipfile -e dist/python/*.whl dist/site-packages
PYTHONPATH=dist/site-packages python3 -B -m unittest discover -s hosts/python
