#!/bin/sh
exec sh costs/run.sh small_lanes
