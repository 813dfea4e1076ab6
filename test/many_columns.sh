#!/bin/sh
exec sh costs/run.sh many_columns
