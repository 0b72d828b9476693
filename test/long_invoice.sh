#!/bin/sh
# Times the library on long invoices.
set -eu

hosts/c/build.sh dist/for_invoices long_invoice
dist/for_invoices/long_invoice
