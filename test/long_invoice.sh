#!/bin/sh
# Times the library on long invoices that have a slip.
set -eu

hosts/c/build.sh dist/for_invoices long_invoice
dist/for_invoices/long_invoice slips
