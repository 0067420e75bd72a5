#!/usr/bin/env python3
"""README.md's first example runs as it's shown there."""
import os
import pathlib
import shutil
import subprocess

import devices

PORT = devices.SERVER[1]

if shutil.which("curl"):
    example = devices.commands_in_readme("curl -s").replace("6969", str(PORT))
    output = subprocess.check_output(["sh", "-c", example + "wait $!"], text=True, timeout=60)
    assert output == f"promoted v1\nlistening on port {PORT}\none\npromoted v2\ntwo\n", output
else:
    pathlib.Path(os.environ["SKIP_FILE"]).write_text("The example needs curl.")
