#!/bin/sh
# Releases and runs the demo and every program in importers/, which is too slow for test/.
exec sh test/importers.sh demo/main.stet importers/*.stet
