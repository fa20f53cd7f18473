# Artwork story consent form

An art center's intake form for the terminal. It records which parts of an artist's account may
appear where, and builds each document from those choices.
