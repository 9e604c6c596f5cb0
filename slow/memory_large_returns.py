#!/usr/bin/env python3
"""Runs the sizes that take minutes of the two scripts that it imports from test/.

Run it in an empty folder, with PROGRAM and PORT set as they are for the scripts in test/.
"""
import os
import sys

sys.path.insert(0, os.path.join(os.path.dirname(__file__), "..", "test"))
from memory_item_by_item_returns import fill_and_return_in_parts
from memory_whole_returns import fill_and_return_whole

fill_and_return_whole("256M", at_least=1_100)
for items in (1, 500):
    fill_and_return_in_parts("64M", items, codes=0)
