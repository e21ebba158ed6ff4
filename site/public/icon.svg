<svg xmlns="http://www.w3.org/2000/svg" viewBox="0 0 32 32" fill="#4f9481"><ellipse cx="16" cy="19" rx="10" ry="9"/><circle cx="16" cy="8" r="2.5"/><path d="M11 26h10v3H11z"/><path d="M8 21C2 20 6 13 2 12M24 14c8-4 8 8 0 9" fill="none" stroke="#4f9481" stroke-width="3" stroke-linecap="round"/></svg>
