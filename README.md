# Archived Site Editions

A full-screen terminal program that sorts captured web pages into dated editions of a site.
