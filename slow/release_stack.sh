#!/bin/sh
# Measures the stack of releases, as test/stack.sh does for plain builds. A release proves the whole
# package first, which takes minutes. Run this from the project's top.
exec test/stack.sh release
