#!/bin/sh
# Times the library on long invoices. It runs beside hosts.sh, so it has a build of its own.
set -eu

stet build --lib c rail_check.stet -o dist/for_invoices
cc -O2 -Wall -Wextra -Werror -iquote dist/for_invoices hosts/c/long_invoice.c dist/for_invoices/rail_check_rt.c \
  dist/for_invoices/librail_check.a -pthread -o dist/long_invoice
dist/long_invoice
