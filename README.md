# What Can We Remove

A TCP server that collects volunteered compiler reports, and shows which outdated features can be retired together while breaking the fewest active projects.
