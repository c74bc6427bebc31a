.group input { width: min(18rem, 100%); font-weight: 600; }
