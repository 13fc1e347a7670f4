# Personal copies never stored

A TCP server that serves any range of a download personalized with the buyer's license details. SPEC.md describes it.
