<svg xmlns="http://www.w3.org/2000/svg" viewBox="-24 -24 48 48"><circle r="24" fill="#0d1024"/><path d="M0 0a3 3 0 0 1 6 0a6.5 6.5 0 0 1-13 0a10 10 0 0 1 20 0a14 14 0 0 1-28 0a16 16 0 0 1 16-17" fill="none" stroke="#ffcd69" stroke-width="3.5" stroke-linecap="round"/></svg>
