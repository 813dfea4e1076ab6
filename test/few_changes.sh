#!/bin/sh
exec sh costs/run.sh few_changes unchanged
