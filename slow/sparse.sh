#!/bin/sh
# Runs test/sparse.sh in every order. It's the file system that makes the others slow.
cd "$(dirname "$0")/.." && exec test/sparse.sh up down zeros
