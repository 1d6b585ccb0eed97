# Telemetry dump pass planner

An HTTP service that plans which recorded telemetry segments to downlink in each ground pass.
SPEC.md describes it, and NOTES.md has its rules.
