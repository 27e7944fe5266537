# Road Gritter Controller

A UDP server that plays one gritting truck's salt spreader. SPEC.md has the brief.
