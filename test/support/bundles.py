"""Bundles that several scripts publish. Each maps a path to its parts."""

license_only = {"LICENSE": ["license"]}
long_files = {f"{i:0255}": [b""] * 256 for i in range(390)}  # Its descriptions are the largest.


def theme(file_count):
    return {f"theme/assets/file-{i}.css": [b"/* ", "license", b" */"] for i in range(file_count)}


def video(size):
    """One that's too large for a socket's buffers keeps a transfer waiting for its reader."""
    return {"video": [bytes(size)]}
