"""Measures what the built program's PDF would put on paper.

It shares nothing with the program: areas and balance points come from the printed polygons. Lengths
are in millimeters, from a page's bottom left corner.
"""
