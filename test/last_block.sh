#!/bin/sh
exec sh costs/run.sh last_block spare_lanes
