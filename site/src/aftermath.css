.so-far { display: grid; flex: 0 0 10.5rem; gap: 0.3rem; font-size: 0.875rem }
progress { width: 100% }
