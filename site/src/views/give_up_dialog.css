#giving-up > :first-child { margin-block: 0.25rem 0.5rem }
