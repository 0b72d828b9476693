#!/bin/sh
# Times the library on long invoices where a whole document is missing, doubled or wrongly headed.
set -eu

hosts/c/build.sh dist/for_documents long_invoice
dist/for_documents/long_invoice documents
