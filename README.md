# Signup Funnel Questions

A TCP server that counts ordered steps through made-up visitor histories.
