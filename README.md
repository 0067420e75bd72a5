# Pinned Release Boot Server

A TFTP firmware server, as SPEC.md describes.
