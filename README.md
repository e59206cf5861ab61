# Questions Before the Import

A TCP server that infers a pasted table's column types, and asks only about the ambiguities that
would change the values being loaded.

    stet build
    tmp/main --listen 127.0.0.1:7070 --data data
